{"points":{"brisk":1644}}