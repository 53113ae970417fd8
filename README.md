# Shared Parking Allowance

An HTTP service that meters an airline's cars against its contracted number of airport spaces.
