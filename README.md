# modfit
Arithmetic under one long modulus, with a reduction that's fitted to it.
