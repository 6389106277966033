# Second reading. The fee is now clause 1.
In clause 1, replace "£8" with "£6"
In clause 2, replace "7 am" with "8 am"
Insert after clause 3: "Clause 3 does not apply to charities."
