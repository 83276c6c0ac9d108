# twoway
Text templates that both print values and read them back.
