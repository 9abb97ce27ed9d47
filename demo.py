#!/usr/bin/env python3
"""Runs the program that's named on the command line against stand-ins for the two carriers."""
import pathlib
import sys

sys.path.insert(0, str(pathlib.Path(__file__).parent / "test"))
from carriers import Carriers

carriers = Carriers()
far, near = carriers.long_distance_scan, carriers.local_scan

carriers.ship(1041, "LD100", 6)
far("LD100", 5.8, "PU", "Leeds")
far("LD100", 4.1, "HO", "Paris", "CITY7")
near("CITY7", 2.3, 50, "Lyon")

carriers.ship(1042, "LD200", 7)
far("LD200", 80, "DL", "Bristol")
far("LD200", 6.7, "PU", "Leeds")
far("LD200", 1.2, "CH", "Calais")

carriers.ship(1043, "LD300", 9)
far("LD300", 0.4, "DL", "Leeds")
far("LD300", 8.6, "PU", "Leeds")
far("LD300", 3.5, "RS", "Lille")

carriers.ship(1044, "LD400", 3)
carriers.ship(1044, "LD401", 3)
far("LD400", 0.9, "DL", "Nantes")
far("LD401", 2.2, "RL", "Dover", "LD977")
far("LD977", 0.2, "OD", "Nantes")

print(carriers.run(sys.argv[1]), end="")
