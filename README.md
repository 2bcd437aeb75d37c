# Nearest Unfound Survey Marks

A UDP broker that keeps each hunter subscribed to the nearest few survey marks that they haven't found. SPEC.md describes it.
