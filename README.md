# Whose Hat Is Mine

A game of deduction for the terminal, in which you see only the hats ahead of you.
