# cablelinks

Rebuilds an undersea network's links from the addresses on its equipment.
