# First reading
In clause 1, replace "8 am" with "7 am"
Move clause 4 to the start
In clause 4, replace "£5" with "£8"
Strike clause 5
