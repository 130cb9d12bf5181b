# Route Payload Answers

An HTTP service that gives a wagon type's greatest payload over a rail route. SPEC.md describes it.
