# Saturdays and Sundays are always off.
start 2026-03-02

holiday 2026-04-03  # Good Friday
holiday 2026-04-06  # Easter Monday
holiday 2026-05-04
holiday 2026-05-25
holiday 2026-08-31
holiday 2026-12-24 to 2027-01-01  # Site shutdown
holiday 2027-03-26  # Good Friday
holiday 2027-03-29  # Easter Monday
holiday 2027-05-03
holiday 2027-05-31
holiday 2027-08-30
holiday 2027-12-24 to 2028-01-03  # Site shutdown
