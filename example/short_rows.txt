LAYOUT NSSSF NSSSF NSSXF NSSXF
CRITERIA full_effect=higher min_controls=2 min_z_prime=0.5 min_score=50
PLATE short
READ A1 0 -40 -40 -40 100
READ B1 0   0   0   0 100
READ C1 0   0  60  NA 100
READ D1 0   0   0  NA 100
END
