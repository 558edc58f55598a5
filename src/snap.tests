expect to_step(0.37, none) == 0.37
expect to_step(0.37, 0.25) == 0.25 and to_step(0.38, 0.25) == 0.5
expect to_step(0.125, 0.25) == 0.25 and to_step(-0.125, 0.25) == -0.25
