.save-notice { order: -1; margin: 0; box-shadow: 0 1px 4px #0005 }
.pinned { position: sticky; top: 0; z-index: 1 }
