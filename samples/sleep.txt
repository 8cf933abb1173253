2026-11-01 8.5
2026-11-02 8
2026-11-03 8.25
2026-11-04 7.5
2026-11-05 7
2026-11-06 7.25
2026-11-07 6.5
2026-11-08 6
2026-11-09 6.75
2026-11-10 7
2026-11-11 7.5
2026-11-12 7.25
2026-11-13 8
2026-11-14 9
2026-11-15 8.25
2026-11-16 7.75
2026-11-17 7
2026-11-18 6.5
2026-11-19 6.75
2026-11-20 5.5
2026-11-21 5
2026-11-22 4.5
2026-11-23 5.25
2026-11-24 6
2026-11-25 5.75
2026-11-26 6.5
2026-11-27 7.25
2026-11-28 6.5
2026-11-29 5.5
2026-11-30 4.75
