# Road Notices for Cab Units

An HTTP service that loads each truck's cab unit with the driver reports that it could need before
its next signal. SPEC.md has the brief.
