<svg xmlns="http://www.w3.org/2000/svg" viewBox="-105 -205 210 210"><path fill="#bd8250" d="M-50 0v-100h100v100z"/><path fill="#d45f43" d="M-50-100l50-50 50 50z"/><path fill="#6dbcb2" d="M-50-100l-50-50 50-50 50 50z"/><path fill="#9bcb5c" d="M50-100l50-50-50-50-50 50z"/></svg>
