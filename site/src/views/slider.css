input { width: 100%; min-width: 0; margin: 0; touch-action: pan-y }
