<svg xmlns="http://www.w3.org/2000/svg" viewBox="0 0 32 32"><g stroke="#1b1b1d" stroke-width="2" stroke-linejoin="round"><path d="M6 2h10v28H5z" fill="#3f83d4"/><path d="M17 3l11 1-2 26-10-1z" fill="#f7c52d"/><path d="M12 15v3M20 15v3" stroke-linecap="round"/></g></svg>
