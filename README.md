# Name These Peaks

A UDP server that matches a detector's unlabeled peaks to reference energies.
