input { width: 100%; }
