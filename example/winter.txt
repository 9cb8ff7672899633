term 2026-11-30 to 2026-12-18
days Tue Thu
holiday 2026-12-07 to 2026-12-11  # Reading week
include syllabus.md
