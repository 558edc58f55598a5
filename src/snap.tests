expect to_step(0.37, none) == 0.37
expect to_step(0.37, 0.25) == 0.25 and to_step(0.38, 0.25) == 0.5
expect to_step(0.125, 0.25) == 0.25 and to_step(-0.125, 0.25) == -0.25

expect to_factor(1.1, 0.3, 0.01) == 1.0 and to_factor(-5.0, 2.0, 0.01) == 1.0
expect to_factor(-5.0, 0.1, 0.01).is_near(0.1, 1e-12)
expect to_factor(-5.0, 0.25, 1e-30) > 0.0
