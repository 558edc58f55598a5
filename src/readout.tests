fn label(readout: Readout) -> Text { "{readout}" }

expect label(:moved(vec3(1.23456, -0.0001, -3.0))) == "x 1.235, y 0, z -3"
expect label(:scaled(vec3(1.0, 0.25, 1e21))) == "x 1×, y 0.25×, z 1000000000000000000000×"

// The label keeps the whole turns too.
expect label(:rotated(-725.5, vec3(0.0, 0.0, 1.0))) == "-725.5°"
