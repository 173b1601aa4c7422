LAYOUT NSSSSF NSSSSF NSSSSF NSSSSF
CRITERIA full_effect=lower min_controls=3 min_z_prime=0.5 min_score=50
PLATE kinase-7
READ A1 1010  420  390  410  400 100
READ B1  990 1010  990 1000   NA 110
READ C1 1000  990  280 1010 1000  90
READ D1 1000 1000 1010    3  990 100
EXCLUDE D4
END
