# Two demolition jobs, crushed for road base. Weights are in kilograms.
2026-10-01 load T101 intake 18400
2026-10-02 load T102 intake 21250
2026-11-16 load T103 intake 19900
2026-11-17 crush intake type1 30000
2026-11-17 sample S1 type1
2026-11-20 result S1 pass
2026-11-23 sell type1 12000
2026-12-01 move type1 bay2 8000

2026-12-14 load T104 intake 20150
2026-12-15 dispose intake 650       # rebar, to the scrap merchant
2027-01-04 crush intake type1 5000  # this stops sales from type1
2027-01-05 crush intake fines 14000
2027-01-05 sample S2 fines
