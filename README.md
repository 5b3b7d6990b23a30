# uvcheck

Checks how a model's triangles are laid out on its textures.
