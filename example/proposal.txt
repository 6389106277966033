Saturday Market

1. Stalls open at 8 am.
2. Traders must pay the fee in clause 4
   before they set up.
3. Dogs are not allowed.
4. The fee is £5 a day.
5. Music is not allowed.
