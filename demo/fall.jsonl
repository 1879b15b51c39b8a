{"type":"shop","id":"Thimble","allowance_percent":10}
{"type":"invoice","id":"I-1","shop":"Thimble","lines":[{"design":"coat","copies":100,"price":6}]}
{"type":"season","id":"Fall","new":["dress"],"exchange":["coat"]}
{"type":"order","id":"P-1","shop":"Thimble","season":"Fall","lines":[{"design":"dress","copies":100,"price":6}]}
{"type":"report","id":"R-1","shop":"Thimble","season":"Fall","lines":[{"design":"coat","copies":100}]}
{"type":"invoice","id":"I-2","shop":"Thimble","lines":[{"design":"dress","copies":80,"price":6}]}
