.threshold, .threshold-dialog { overflow-wrap: anywhere }
