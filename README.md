# refrain

Finds the verses and refrains of one long sequence, from its similarity to itself.
