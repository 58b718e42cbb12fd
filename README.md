# Condominium Parking Draw

An HTTP service that redraws a building's parking spaces from sealed preferences.
