// This keeps `stet test` out of this folder, whose tests only build beside README.md's examples.
stet 55
