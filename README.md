# Health Facility Code Crosswalk

A UDP server that translates facility and district codes between dates.
