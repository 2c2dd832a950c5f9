.finality { overflow-wrap: anywhere }
