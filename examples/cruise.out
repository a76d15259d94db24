block hold
  in   fresh  bool  always
  in   value  real  when fresh
  out  held   real  always      needs fresh, value

block integrate
  in   rate   real  always
  out  total  real  always

block regulate
  in   target    real  always
  in   speed     real  always
  out  throttle  real  always  needs target, speed

block select_mode
  in   power  bool  always
  in   set    bool  always
  in   brake  bool  always
  out  mode   Mode  always  needs power, set, brake

block cruise
  in   power     bool  always
  in   set       bool  always
  in   brake     bool  always
  in   speed     real  always
  in   pedal     real  when mode is Off | Standby
  out  mode      Mode  always                      needs power, set, brake
  out  throttle  real  always                      needs power, set, brake, speed, pedal
