# Code Path Watch Broker

A broker that tells developers about changes under the paths that they watch.
