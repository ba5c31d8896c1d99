stet 55

// This keeps these files out of the package. test/page.py copies them into the example page.
