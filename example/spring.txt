term 2027-01-11 to 2027-01-29
days Tue Thu
holiday 2027-01-18 to 2027-01-22  # Reading week
last-deadline 2027-02-05
include syllabus.md
