LAYOUT NSSSSF NSSSSF NSSSSF NSSSSF
CRITERIA full_effect=higher min_controls=2 min_z_prime=0.5 min_score=50
BIAS reference
REFERENCE solvent
READ A1 0  20  10 20 20 100
READ B1 0   0 -10  0  0 100
READ C1 0   0 -10  0  0 100
READ D1 0   0 -10  0  0 100
END
PLATE doses
READ A1 0 110  65 60 20 100
READ B1 0  90  45 40  0 100
READ C1 0  90  45 40  0 100
READ D1 0  90  45 40  0 100
END
