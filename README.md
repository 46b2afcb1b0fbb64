# Satellite Predictions Without Jumps

An HTTP service that publishes predicted satellite positions as short fitted curves.
