# reorg
Plans how to rearrange a file tree, without touching it.

    reorg LISTING
