# Reaction wheel test bench

A UDP server that plays a spacecraft's four reaction wheels for three flight computers.
