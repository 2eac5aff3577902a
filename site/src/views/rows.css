.preview { max-height: 19rem; padding: 0 }
