# chiller

A library for C that fits a small heat-flow model to a milk chiller's logs. SPEC.md says what it's
for, and NOTES.md lists the rules that it has to keep.
