# School Place Matcher

An HTTP admissions service for a school district. SPEC.md describes it.
