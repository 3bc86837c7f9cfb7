<svg xmlns="http://www.w3.org/2000/svg" viewBox="-16 -16 32 32"><circle r="16" fill="#2c3440"/><circle r="12.5" fill="none" stroke="#f4f1e8" stroke-width="1.5"/><path d="M-6 5L-8 -4L-3 0L0 -7L3 0L8 -4L6 5Z" fill="#ffd966"/></svg>
