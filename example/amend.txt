LAYOUT NSSSSF NSSSSF NSSSSF NSSSSF
CRITERIA full_effect=higher min_controls=3 min_z_prime=0.5 min_score=50
PLATE p
READ A1 100 0  0 0 0 100
READ B1   0 0  0 0 0 100
READ C1   0 0 80 0 0 100
READ D1   0 0  0 0 0 100
END
AMEND A1
