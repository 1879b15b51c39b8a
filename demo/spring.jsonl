{"type":"shop","id":"Thimble","allowance_percent":10}
{"type":"invoice","id":"I-1","shop":"Thimble","lines":[{"design":"coat","copies":10,"price":12.00,"discount_percent":50},{"design":"coat","copies":2,"price":0}]}
{"type":"invoice","id":"I-2","shop":"Thimble","lines":[{"design":"skirt","copies":10,"price":4.00},{"design":"apron","copies":5,"price":3.00}]}
{"type":"season","id":"Spring 2027","new":["dress"],"exchange":["coat"]}
{"type":"withdrawal","design":"apron"}
{"type":"order","id":"P-1","shop":"Thimble","season":"Spring 2027","lines":[{"design":"dress","copies":10,"price":7.00}]}
{"type":"report","id":"R-1","shop":"Thimble","season":"Spring 2027","lines":[{"design":"coat","copies":13},{"design":"apron","copies":5},{"design":"skirt","copies":4}]}
{"type":"order","id":"P-1","shop":"Thimble","season":"Spring 2027","lines":[{"design":"dress","copies":5,"price":7.00}]}
