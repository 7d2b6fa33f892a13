input { width: 100%; min-width: 0; height: 28px; min-height: 0; padding: 0; text-align: center }
