# pedigree

A command that computes kinship and inbreeding coefficients from a plant pedigree, as exact
fractions.
