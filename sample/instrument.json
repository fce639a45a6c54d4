{
  "field_radius": 240,
  "pivot_x": 0,
  "pivot_y": -400,
  "min_extension": 200,
  "max_extension": 600,
  "max_swing": 30,
  "arm_width": 12,
  "head_radius": 12,
  "clearance": 2,
  "faintest": 15,
  "neighbor_radius": 5,
  "neighbor_contrast": 2
}
