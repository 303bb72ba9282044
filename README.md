# Unbeaten Listings Feed

A broker that tells a home buyer about a listing only when no other available home beats it on everything they care about. SPEC.md describes it.
