1.0
1.1 follows 1.0
2.0 follows 1.1
2.1 follows 2.0

# Maintenance of 1.0
1.0.1 follows 1.0
