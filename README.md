# bankshot

A Stet package for games about throwing sticky berries into a hanging hexagonal cluster.
