{
  "decades": 10,
  "max_opening_area": 40,
  "regrowth_years": 10,
  "old_forest_age": 150,
  "min_old_forest_area": 150,
  "min_harvest_age": 70,
  "timber_goal": 30000
}
