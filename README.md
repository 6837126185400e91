# Passengers on the Pumice

A pass-the-hand drafting game for two to six players, served over TCP.
