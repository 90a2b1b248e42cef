# Types Worked Out Live

A full-screen terminal program that steps through type inference for a tiny language.
