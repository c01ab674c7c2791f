# roadsplit

A library for C++ that splits a laser sweep into ground, obstacles and overhead structures.
