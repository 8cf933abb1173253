2024-01 1200
2024-02 1700
2024-03 2300
2024-04 1600
2024-05 1100
2024-06 1900
2024-07 2700
2024-08 3400
2024-09 4100
2024-10 3850
2024-11 3400
2024-12 3550
2025-01 3000
2025-02 2650
2025-03 2800
2025-04 2350
2025-05 2000
2025-06 2500
2025-07 3100
2025-08 3600
2025-09 3450
2025-10 4000
2025-11 4400
2025-12 4750
2026-01 4950
2026-02 5200
2026-03 3800
2026-04 4050
2026-05 4400
2026-06 4300
2026-07 4700
2026-08 4550
2026-09 4850
2026-10 5000
2026-11 4900
2026-12 5200
