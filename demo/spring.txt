Thimble, Spring 2027: statement 1
Issued for report R-1

Accepted  Copies  Report  Invoice  Terms        Value
coat          10  R-1     I-1      exchange     60.00
coat           2  R-1     I-1      exchange      0.00
apron          5  R-1     I-2      misprint     15.00
skirt          2  R-1     I-2      slow seller   8.00

Refused  Copies  Report  Reason
coat          1  R-1     more than were bought and not yet returned
skirt         2  R-1     over the allowance for slow sellers

Value of accepted copies  83.00
  Needs a matching order  60.00
  New designs on order    70.00
Held back                  0.00
Credit for the season     83.00
Allowance left             3.50


Thimble, Spring 2027: statement 2, which corrects statement 1
Issued for order P-1

Accepted  Copies  Report  Invoice  Terms        Value
coat          10  R-1     I-1      exchange     60.00
coat           2  R-1     I-1      exchange      0.00
apron          5  R-1     I-2      misprint     15.00
skirt          2  R-1     I-2      slow seller   8.00

Refused  Copies  Report  Reason
coat          1  R-1     more than were bought and not yet returned
skirt         2  R-1     over the allowance for slow sellers

Value of accepted copies  83.00
  Needs a matching order  60.00
  New designs on order    35.00
Held back                 25.00
Credit for the season     58.00
Credited before           83.00
Charged back now          25.00
Allowance left             3.50
