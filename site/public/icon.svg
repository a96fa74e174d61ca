<svg xmlns="http://www.w3.org/2000/svg" viewBox="0 0 32 32"><rect width="32" height="32" rx="8" fill="#ffd53d"/><path d="M13 18l-5-5 5-5M8 13h10.500a5.500 5.500 0 0 1 0 11H15" fill="none" stroke="#10214b" stroke-width="3" stroke-linecap="round" stroke-linejoin="round"/></svg>
