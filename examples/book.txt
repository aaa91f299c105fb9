Auflage, Auf|lage; Neu-Auflage: office 2office
|Pflicht| (höflich) auflage golf-latte. Zufluß, Zufluß! a\fit
