# Same Clips, Different Story
A terminal puzzle about reordering video clips so that each viewer believes what you want.
