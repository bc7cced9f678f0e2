# One Leaflet, Several Countries

An HTTP service that groups countries into shared printed leaflets for a medical device, and splits
or reissues them as required statements change.
