# A World in a Jar

An idle ecology game, as an HTTP service. SPEC.md describes it.
