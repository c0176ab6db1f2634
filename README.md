# Straightening Pulsar Sweeps

A TCP server that searches streaming radio channels for brief, dispersed pulses.
