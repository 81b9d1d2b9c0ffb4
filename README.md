# Rooftop Tank Pressure Planner
A TCP dialogue that follows the pipes from a rooftop tank to each faucet, and finds whether a
taller stand or a wider pipe cures a weak shower.

    stet build
    tmp/main --listen 127.0.0.1:7070
